// Demo plays a battle against itself, and prints the account of each turn.
package main

import (
	"errors"
	"flag"
	"fmt"
	"io"
	"log"
	"os"
	"strings"

	"turnorder"
)

func main() {
	seed := flag.Uint64("seed", 1, "decides every roll")
	flag.Parse()
	if err := play(os.Stdout, crypt(*seed)); err != nil {
		log.Fatal(err)
	}
}

func play(out io.Writer, setup turnorder.Setup) error {
	battle, err := turnorder.New(setup)
	if err != nil {
		return err
	}
	defer battle.Close()

	for {
		status, err := battle.Status()
		if err != nil {
			return err
		}
		if status.IsOver() {
			return announce(out, status)
		}
		order, err := battle.Forecast(5)
		if err != nil {
			return err
		}
		action, err := choose(battle, setup, status.Next)
		if err != nil {
			return err
		}
		turn, err := battle.Play(action)
		if err != nil {
			return err
		}
		fmt.Fprintf(out, "Turn %d: %s\n%s\n", turn.Number, strings.Join(order, " > "), turn)
	}
}

func announce(out io.Writer, status turnorder.Status) error {
	verdict := "Nobody is left standing."
	if status.Winner != "" {
		verdict = fmt.Sprintf("The %s win.", status.Winner)
	}
	_, err := fmt.Fprintln(out, verdict)
	return err
}

// choose stands in for a player. It previews every ability on every target, and picks the one that
// looks best. If all are refused, it passes.
func choose(battle *turnorder.Battle, setup turnorder.Setup, actor string) (turnorder.Action, error) {
	teams, targets := map[string]string{}, []string{""}
	for _, creature := range setup.Creatures {
		teams[creature.Name] = creature.Team
		targets = append(targets, creature.Name)
	}

	best, bestScore := turnorder.Action{Actor: actor}, -1000
	for _, ability := range setup.Abilities {
		for _, target := range targets {
			action := turnorder.Action{Actor: actor, Ability: ability.Name, Target: target}
			turn, err := battle.Preview(action, turnorder.AverageLuck)
			var refusal *turnorder.Refusal
			if errors.As(err, &refusal) {
				continue
			} else if err != nil {
				return best, err
			}
			if score := score(turn, teams, teams[actor]); score > bestScore {
				best, bestScore = action, score
			}
		}
	}
	return best, nil
}

var charmWorth = map[string]int{"Aegis": 14, "Haste": 8, "Rage": 1, "Ward": 1, "Sleep": -6, "Poison": -6}

func score(turn turnorder.Turn, teams map[string]string, team string) (total int) {
	for _, event := range turn.Events {
		worth := 0
		switch event.Kind {
		case turnorder.Hurt:
			worth = -event.Amount
		case turnorder.Healed:
			worth = event.Amount
		case turnorder.GainedCharm:
			worth = charmWorth[event.Charm]
		case turnorder.LostCharm:
			worth = -charmWorth[event.Charm]
		case turnorder.BeganCasting:
			worth = 12
		case turnorder.Interrupted, turnorder.Defeated:
			worth = -12
		}
		if teams[event.Creature] != team {
			worth = -worth
		}
		total += worth
	}
	return total
}
