package turnorder

import (
	"errors"
	"fmt"
	"testing"
)

// brawl is the worst case for a chain: whenever anyone is hurt, everyone hits all their enemies.
func brawl(size int) Setup {
	blast := []Step{{Effect: Damage(Dice{Plus: 1}), To: ToEnemies}}
	setup := Setup{
		Abilities: []Ability{{Name: "Blast", Aim: AtNobody, Steps: blast}},
		Reactions: []Reaction{{Name: "Rage", Trigger: OnHurt, Subject: Anyone, Steps: blast}},
	}
	for place := range size {
		setup.Creatures = append(setup.Creatures, Creature{
			Name: fmt.Sprint(place), Team: fmt.Sprint(place % 2), Health: 1_000_000_000, Speed: 100,
			Abilities: []string{"Blast"}, Reactions: []string{"Rage"},
		})
	}
	return setup
}

func TestAHugeChainEnds(t *testing.T) {
	const size = 200
	turn := must(start(t, brawl(size)).Play(Action{Actor: "0", Ability: "Blast"}))
	counts := map[Kind]int{}
	for _, event := range turn.Events {
		counts[event.Kind]++
	}
	expectEqual(t, counts, map[Kind]int{TurnBegan: 1, Used: 1, Reacted: size, Hurt: (size + 1) * size / 2, TurnEnded: 1})
}

// Each of these defeats the last to strike, and so sets off afresh all of those that are waiting.
func TestAHugeFeudIsNeverSpentOnTheDefeated(t *testing.T) {
	const size = 1000
	setup := brawl(size)
	setup.Creatures[0].Reactions = nil
	setup.Reactions[0].Target = TheInstigator
	setup.Reactions[0].Steps = []Step{{Effect: Damage(Dice{Plus: 1_000_000_000})}}
	turn := must(start(t, setup).Play(Action{Actor: "0", Ability: "Blast"}))
	counts := map[Kind]int{}
	for _, event := range turn.Events {
		counts[event.Kind]++
	}
	expectEqual(t, [2]int{counts[Reacted], counts[Defeated]}, [2]int{size - 1, size - 1})
}

func TestTheLargestNumbersDontOverflow(t *testing.T) {
	const most = 1_000_000_000
	dice := Dice{Count: 255, Sides: 65_535, Plus: 1<<32 - 1}
	setup := Setup{
		Creatures: []Creature{
			{Name: "Hare", Team: "a", Health: most, Mana: most, Speed: 10_000, Abilities: []string{"Prepare", "Smite"}},
			{Name: "Snail", Team: "b", Health: most, Speed: 1},
		},
		Charms: []Charm{
			{Name: "Blur", Turns: most, MaxStacks: most, SpeedPercent: 1000},
			{Name: "Amber", Turns: most, MaxStacks: most, SpeedPercent: -100, Shield: most},
		},
		Abilities: []Ability{
			{Name: "Prepare", Steps: []Step{{Effect: Apply("Blur"), To: ToUser}, {Effect: Apply("Amber")}}},
			{Name: "Smite", Cost: most, Steps: []Step{
				{Effect: Damage(dice)}, {Effect: Heal(dice)}, {Effect: RestoreMana(dice), To: ToUser},
			}},
		},
	}
	battle := start(t, setup)
	for range 4 {
		must(battle.Play(Action{Actor: "Hare", Ability: "Prepare", Target: "Snail"}))
	}
	expectEqual(t, len(must(battle.Forecast(65_535))), 65_535)
	for range 2 {
		must(battle.Play(Action{Actor: "Hare", Ability: "Smite", Target: "Snail"}))
	}
	expectEqual(t, must(battle.Status()).Winner, "a")
}

func TestALongBattleDoesntLeak(t *testing.T) {
	battle := start(t, brawl(2))
	heapAfter := func(rounds int) int {
		for range rounds {
			for _, actor := range []string{"0", "1"} {
				action := Action{Actor: actor, Ability: "Blast"}
				expectEqual(t, reasonOf(battle.Play(Action{})), NotYourTurn)
				must(battle.Status())
				must(battle.Forecast(2))
				must(battle.Preview(action, HighLuck))
				must(battle.Play(action))
			}
		}
		return int(battle.contest.heap.size)
	}
	early := heapAfter(100)
	expectEqual(t, heapAfter(1000), early)
}

func TestAnAbortOnlyLosesItsOwnBattle(t *testing.T) {
	starved, other := start(t, brawl(200)), start(t, duel())
	starved.contest.heap.limit = starved.contest.heap.size
	_, err := starved.Play(Action{Actor: "0", Ability: "Blast"})
	expectEqual(t, errors.Is(err, ErrAborted), true)
	_, err = starved.Status()
	expectEqual(t, errors.Is(err, ErrAborted), true)
	must(other.Play(zap))
}

func BenchmarkBrawl(b *testing.B) {
	for _, size := range []int{2, 8, 100, 1000} {
		b.Run(fmt.Sprint(size), func(b *testing.B) {
			battle := start(b, brawl(size))
			for turn := 0; b.Loop(); turn++ {
				must(battle.Play(Action{Actor: fmt.Sprint(turn % size), Ability: "Blast"}))
			}
			b.ReportMetric(float64(battle.contest.heap.size), "heap-bytes")
		})
	}
}
