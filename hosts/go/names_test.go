package turnorder

import "testing"

func TestACreatureIsntSilentlyRenamed(t *testing.T) {
	setup := duel()
	setup.Creatures[0].Name = "Zo\xeb" // This is Zoë in Latin-1.
	expectEqual(t, reasonOf(New(setup)), InvalidSetup)
}

func TestNobodyTakesATurnUnderAnotherName(t *testing.T) {
	setup := duel()
	setup.Creatures[0].Name = "Zo\ufffd"
	battle := start(t, setup)
	expectEqual(t, reasonOf(battle.Play(Action{Actor: "Zo\xe9"})), InvalidRequest)
	must(battle.Play(Action{Actor: "Zo\ufffd"}))
}
