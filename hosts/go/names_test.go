package turnorder

import (
	"reflect"
	"testing"
)

func TestACreatureIsntSilentlyRenamed(t *testing.T) {
	setup := duel()
	creatureIn(setup, "Åsa").Name = "Zo\xeb" // This is Zoë in Latin-1.
	expectEqual(t, reasonOf(New(setup)), InvalidSetup)
}

func TestNobodyTakesATurnUnderAnotherName(t *testing.T) {
	setup := duel()
	creatureIn(setup, "Åsa").Name = "Zo\ufffd"
	battle := start(t, setup)
	expectEqual(t, reasonOf(battle.Play(Action{Actor: "Zo\xe9"})), InvalidRequest)
	must(battle.Play(Action{Actor: "Zo\ufffd"}))
}

// stringsIn finds every string inside a value, so a field that's added later is tried too.
func stringsIn(value reflect.Value) (found []reflect.Value) {
	switch value.Kind() {
	case reflect.String:
		return []reflect.Value{value}
	case reflect.Pointer:
		return stringsIn(value.Elem())
	case reflect.Slice:
		for at := range value.Len() {
			found = append(found, stringsIn(value.Index(at))...)
		}
	case reflect.Struct:
		for at := range value.NumField() {
			found = append(found, stringsIn(value.Field(at))...)
		}
	}
	return found
}

func TestNoStringIsChangedOnItsWayToTheLibrary(t *testing.T) {
	// One of everything has the name that encoding/json makes of a bad byte.
	const name = "\ufffd"
	setup := Setup{
		Creatures: []Creature{
			{Name: name, Team: name, Health: 1, Speed: 1, Abilities: []string{name}, Reactions: []string{name}},
			{Name: "Imp", Team: "monsters", Health: 1, Speed: 1},
		},
		Abilities: []Ability{{Name: name, Aim: AtAlly, Steps: []Step{{Effect: Apply(name)}}}},
		Charms:    []Charm{{Name: name, Turns: 1, Reactions: []string{name}}},
		Reactions: []Reaction{{Name: name, Trigger: OnHurt, Steps: []Step{{Effect: Dispel(name)}}}},
	}
	action := Action{Actor: name, Ability: name, Target: name}
	battle := start(t, setup)

	spoilEach := func(request any, check func()) {
		for _, field := range stringsIn(reflect.ValueOf(request)) {
			good := field.String()
			for _, bad := range []string{"\xff", "\xc3", "\x80"} {
				field.SetString(bad)
				check()
			}
			field.SetString(good)
		}
	}
	spoilEach(&setup, func() { expectEqual(t, reasonOf(New(setup)), InvalidSetup) })
	spoilEach(&action, func() {
		expectEqual(t, reasonOf(battle.Preview(action, LowLuck)), InvalidRequest)
		expectEqual(t, reasonOf(battle.Play(action)), InvalidRequest)
	})
	expectEqual(t, must(battle.Play(action)).Number, 1)
}
