package main

import (
	"strings"
	"testing"
)

func story(t *testing.T, seed uint64) string {
	var out strings.Builder
	if err := play(&out, crypt(seed)); err != nil {
		t.Error(err)
	}
	return out.String()
}

func TestBattlesOnManyGoroutinesDependOnlyOnTheirSeeds(t *testing.T) {
	for seed := range uint64(8) {
		t.Run("", func(t *testing.T) {
			t.Parallel()
			first := story(t, seed)
			if !strings.HasSuffix(first, " win.\n") && !strings.HasSuffix(first, "Nobody is left standing.\n") {
				t.Error("the battle didn't end:\n", first)
			}
			if story(t, seed) != first || story(t, seed+8) == first {
				t.Error("the seed doesn't decide the battle")
			}
		})
	}
}

func TestTheReadmesBattleShowsKindsModifiersImmunitiesAndRiders(t *testing.T) {
	told := story(t, 2)
	for _, phrase := range []string{
		"health to venom", "dealt at 125%", "taken at 70%", "taken at 150%",
		"Golem is immune to fire.", "Golem is immune to Poison.", "gains Wary",
	} {
		if !strings.Contains(told, phrase) {
			t.Errorf("it never says %q", phrase)
		}
	}
}

func TestTheReadmesBattleShowsAShieldSavingItselfForAHeavyBlow(t *testing.T) {
	_, guarded, _ := strings.Cut(story(t, 2), "Golem gains Aegis")
	meanwhile, _, absorbs := strings.Cut(guarded, "Golem's Aegis absorbs 10 damage.")
	if !absorbs || !strings.Contains(meanwhile, "Golem loses 7 health") {
		t.Error("the Aegis doesn't let a 7 by, and then absorb a 10:\n", guarded)
	}
}
