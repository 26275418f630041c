package turnorder

// These are the fixtures and helpers that several test files share.

import (
	"errors"
	"fmt"
	"reflect"
	"slices"
	"testing"
)

// duel has Åsa go first, against an Imp that two of her Zaps defeat.
func duel() Setup {
	return Setup{
		Seed: 1<<64 - 1,
		Creatures: []Creature{
			{Name: "Åsa", Team: "heroes", Health: 9, Mana: 5, Speed: 100, Abilities: []string{"Zap"}},
			{Name: "Imp", Team: "monsters", Health: 4, Speed: 100},
		},
		Abilities: []Ability{{Name: "Zap", Cost: 2, Steps: []Step{{Effect: Damage(Dice{Plus: 3})}}}},
	}
}

var zap = Action{Actor: "Åsa", Ability: "Zap", Target: "Imp"}

// party has Ann go first, with a friend and a foe. Her one ability is Try.
func party(aim Aim, steps ...Step) Setup {
	return Setup{
		Creatures: []Creature{
			{Name: "Ann", Team: "heroes", Health: 20, Mana: 5, Speed: 100, Abilities: []string{"Try"}},
			{Name: "Bo", Team: "heroes", Health: 20, Speed: 100},
			{Name: "Imp", Team: "monsters", Health: 20, Speed: 100},
		},
		Abilities: []Ability{{Name: "Try", Cost: 3, Aim: aim, Steps: steps}},
		Charms: []Charm{
			{Name: "Ward", Turns: 1, Shield: 1},
			{Name: "Nap", Turns: 1, BreaksOnDamage: true},
			{Name: "Mark", Turns: 1},
		},
	}
}

func tryOn(target string) Action { return Action{Actor: "Ann", Ability: "Try", Target: target} }

func hit(amount int) Step { return Step{Effect: Damage(Dice{Plus: amount})} }

// These three find a part of a setup, for a test to change.
func creatureIn(setup Setup, name string) *Creature {
	return find(setup.Creatures, func(creature Creature) bool { return creature.Name == name })
}

func abilityIn(setup Setup, name string) *Ability {
	return find(setup.Abilities, func(ability Ability) bool { return ability.Name == name })
}

func charmIn(setup Setup, name string) *Charm {
	return find(setup.Charms, func(charm Charm) bool { return charm.Name == name })
}

func statusOf(battle *Battle, name string) *CreatureStatus {
	return find(must(battle.Status()).Creatures, func(creature CreatureStatus) bool { return creature.Name == name })
}

// find panics if there's no such item.
func find[T any](items []T, isWanted func(T) bool) *T {
	return &items[slices.IndexFunc(items, isWanted)]
}

func must[T any](value T, err error) T {
	if err != nil {
		panic(err)
	}
	return value
}

func start(t testing.TB, setup Setup) *Battle {
	battle := must(New(setup))
	t.Cleanup(battle.Close)
	return battle
}

func expectEqual[T any](t *testing.T, got, want T) {
	t.Helper()
	if !reflect.DeepEqual(got, want) {
		t.Fatalf("got\n%+v\nwant\n%+v", got, want)
	}
}

func reasonOf(_ any, err error) Reason {
	var refusal *Refusal
	if !errors.As(err, &refusal) {
		return ""
	}
	return refusal.Reason
}

func eventsOf(turn Turn, kind Kind) []Event {
	return slices.DeleteFunc(slices.Clone(turn.Events), func(event Event) bool { return event.Kind != kind })
}

func creaturesOf(turn Turn, kind Kind) string {
	var names []string
	for _, event := range eventsOf(turn, kind) {
		names = append(names, event.Creature)
	}
	return fmt.Sprint(names)
}
