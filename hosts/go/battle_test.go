package turnorder

import (
	"strings"
	"sync"
	"sync/atomic"
	"testing"
)

func TestABattleIsPlayedToItsEnd(t *testing.T) {
	battle := start(t, duel())
	first := must(battle.Play(zap))
	expectEqual(t, first.Events[3], Event{
		Kind: Hurt, Cause: 1, Creature: "Imp", Amount: 3, Left: 1, Text: "Imp loses 3 health, and has 1.",
	})
	must(battle.Play(Action{Actor: "Imp"}))
	expectEqual(t, "\n"+must(battle.Play(zap)).String(), `
 0 Åsa's turn begins.
 1   Åsa uses Zap on Imp. [0]
 2     Åsa spends 2 mana, and has 1. [1]
 3     Imp loses 1 health, and has 0. [1]
 4       Imp is defeated. [3]
 5   Åsa's turn ends. [0]
`)
	status := must(battle.Status())
	expectEqual(t, status.IsOver(), true)
	expectEqual(t, status.Winner, "heroes")
	expectEqual(t, reasonOf(battle.Play(zap)), BattleOver)
}

func TestARefusalChangesNothing(t *testing.T) {
	battle := start(t, duel())
	before := must(battle.Status())
	expectEqual(t, reasonOf(battle.Play(Action{})), NotYourTurn)
	expectEqual(t, reasonOf(battle.Play(Action{Actor: "Åsa", Ability: "\xff\x00"})), InvalidRequest)
	expectEqual(t, reasonOf(battle.Play(Action{Actor: "Åsa", Ability: "\ufffd\x00"})), UnknownAbility)
	expectEqual(t, reasonOf(battle.Play(Action{Actor: "Åsa", Ability: "Zap"})), TargetNeeded)
	expectEqual(t, reasonOf(battle.Play(Action{Actor: "Åsa", Target: "Imp"})), InvalidTarget)
	expectEqual(t, must(battle.Status()), before)
}

func TestABadSetupNamesTheField(t *testing.T) {
	setup := duel()
	creatureIn(setup, "Imp").Speed = 0
	battle, err := New(setup)
	expectEqual(t, reasonOf(battle, err), InvalidSetup)
	if !strings.Contains(err.Error(), "creatures[1].speed") {
		t.Fatal(err)
	}
	expectEqual(t, reasonOf(New(Setup{})), InvalidSetup)
}

func TestDiceWithSidesAndNoCountAreRefused(t *testing.T) {
	setup := duel()
	abilityIn(setup, "Zap").Steps[0].Effect = Damage(Dice{Sides: 6})
	battle, err := New(setup)
	expectEqual(t, reasonOf(battle, err), InvalidSetup)
	if !strings.Contains(err.Error(), "abilities[0].steps[0]") {
		t.Fatal(err)
	}
}

func TestAClosedBattleIsAnError(t *testing.T) {
	battle := start(t, duel())
	battle.Close()
	_, err := battle.Play(zap)
	expectEqual(t, err, ErrClosed)
}

func TestOnlyOneOfManySimultaneousActionsGetsTheTurn(t *testing.T) {
	for range 50 {
		battle := start(t, duel())
		var played atomic.Int32
		var group sync.WaitGroup
		for range 8 {
			group.Add(1)
			go func() {
				defer group.Done()
				must(battle.Status())
				if turn, err := battle.Play(zap); err == nil {
					played.Add(1)
				} else if reasonOf(turn, err) != NotYourTurn {
					t.Error(err)
				}
			}()
		}
		group.Wait()
		expectEqual(t, played.Load(), 1)
		expectEqual(t, statusOf(battle, "Åsa").Mana, 3)
	}
}

func TestPreviewsFromOtherGoroutinesDontAlterTheDice(t *testing.T) {
	setup := duel()
	creatureIn(setup, "Imp").Health = 1_000_000
	*abilityIn(setup, "Zap") = Ability{Name: "Zap", Steps: []Step{{Effect: Damage(Dice{Count: 3, Sides: 100}), MissPercent: 20}}}
	battle, untouched := start(t, setup), start(t, setup)
	var group sync.WaitGroup
	defer group.Wait()
	for _, luck := range []Luck{RealLuck, LowLuck, AverageLuck, HighLuck} {
		group.Add(1)
		go func() {
			defer group.Done()
			for range 200 {
				if turn, err := battle.Preview(zap, luck); err != nil && reasonOf(turn, err) != NotYourTurn {
					t.Error(err)
				}
			}
		}()
	}
	for range 100 {
		for _, action := range []Action{zap, {Actor: "Imp"}} {
			foreseen := must(battle.Preview(action, RealLuck))
			expectEqual(t, must(battle.Play(action)), foreseen)
			expectEqual(t, must(untouched.Play(action)), foreseen)
		}
	}
	expectEqual(t, reasonOf(battle.Preview(zap, "")), InvalidRequest)
}

func TestAForecastFollowsSpeed(t *testing.T) {
	setup := duel()
	creatureIn(setup, "Imp").Speed = 250
	expectEqual(t, must(start(t, setup).Forecast(4)), []string{"Imp", "Imp", "Åsa", "Imp"})
}
