package turnorder_test

import (
	"fmt"
	"log"

	to "turnorder"
)

func Example() {
	hit := []to.Step{{Effect: to.Damage(to.Dice{Count: 1, Sides: 6, Plus: 1})}}
	battle, err := to.New(to.Setup{
		Seed: 7,
		Creatures: []to.Creature{
			{Name: "Ann", Team: "heroes", Health: 20, Speed: 120,
				Abilities: []string{"Slash"}, Reactions: []string{"Riposte"}},
			{Name: "Imp", Team: "monsters", Health: 15, Speed: 100, Reactions: []string{"Riposte"}},
		},
		Abilities: []to.Ability{{Name: "Slash", Steps: hit}},
		Reactions: []to.Reaction{
			// Without an Instigator, a creature would counter its own poison too.
			{Name: "Riposte", Trigger: to.OnHurt, Instigator: to.Enemy, Target: to.TheInstigator, Steps: hit},
		},
	})
	if err != nil {
		log.Fatal(err)
	}
	defer battle.Close()

	turn, err := battle.Play(to.Action{Actor: "Ann", Ability: "Slash", Target: "Imp"})
	if err != nil {
		log.Fatal(err) // A *to.Refusal says why, and has spent nothing.
	}
	fmt.Print(turn)
	// Output:
	//  0 Ann's turn begins.
	//  1   Ann uses Slash on Imp. [0]
	//  2     Imp loses 6 health, and has 9. [1]
	//  3       Imp's Riposte fires. [2]
	//  4         Ann loses 3 health, and has 17. [3]
	//  5           Ann's Riposte fires. [4]
	//  6             Imp loses 7 health, and has 2. [5]
	//  7   Ann's turn ends. [0]
}
