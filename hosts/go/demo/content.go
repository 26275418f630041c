package main

import to "turnorder"

// crypt is a party of three against a lich and its guard.
func crypt(seed uint64) to.Setup {
	return to.Setup{
		Seed: seed, Creatures: creatures, Abilities: abilities, Charms: charms, Reactions: reactions,
		DamageKinds: []string{"fire", "stone", "venom"},
	}
}

var creatures = []to.Creature{
	{Name: "Knight", Team: "heroes", Health: 38, Mana: 4, Speed: 95,
		Abilities: []string{"Slash", "Shield Bash"}, Reactions: []string{"Riposte", "Fury"},
		DamageTaken: []to.Modifier{{Percent: -30, DamageKind: "stone"}}}, // This is armor.
	{Name: "Rogue", Team: "heroes", Health: 26, Mana: 4, Speed: 135,
		Abilities: []string{"Slash", "Venom Darts"}, Reactions: []string{"Sidestep"}},
	{Name: "Witch", Team: "heroes", Health: 32, Mana: 8, Speed: 105,
		Abilities: []string{"Spark", "Quicken", "Lullaby"}, Reactions: []string{"Watchful Ward"}},
	{Name: "Lich", Team: "monsters", Health: 60, Mana: 12, Speed: 145,
		Abilities:   []string{"Drain", "Grave Storm"},
		DamageTaken: []to.Modifier{{Percent: 50, DamageKind: "fire"}}},
	{Name: "Golem", Team: "monsters", Health: 50, Mana: 2, Speed: 80,
		Abilities: []string{"Slam", "Raise Aegis"}, Reactions: []string{"Shrapnel", "Collapse"},
		ImmuneToKinds: []string{"fire"}, ImmuneToCharms: []string{"Poison"}},
}

func damage(count, sides, plus int) to.Effect {
	return to.Damage(to.Dice{Count: count, Sides: sides, Plus: plus})
}

var abilities = []to.Ability{
	{Name: "Slash", Steps: []to.Step{{Effect: damage(1, 8, 2), MissPercent: 10}}},
	{Name: "Slam", Steps: []to.Step{{Effect: damage(2, 8, 2), DamageKind: "stone", MissPercent: 20}}},
	{Name: "Spark", Aim: to.AtNobody, Steps: []to.Step{{Effect: damage(1, 4, 1), DamageKind: "fire", To: to.ToEnemies}}},
	{Name: "Shield Bash", Cost: 2, Steps: []to.Step{{Effect: damage(1, 4, 0)}, {Effect: to.Interrupt()}}},
	{Name: "Raise Aegis", Cost: 2, Aim: to.AtNobody, Steps: []to.Step{{Effect: to.Apply("Aegis"), To: to.ToUser}}},
	{Name: "Venom Darts", Cost: 2, Aim: to.AtNobody, Steps: []to.Step{
		{Effect: damage(1, 4, 0), To: to.ToEnemies, MissPercent: 25},
		{Effect: to.Apply("Poison"), To: to.ToEnemies, IsRider: true},
	}},
	{Name: "Quicken", Cost: 4, Aim: to.AtAlly, Steps: []to.Step{{Effect: to.Apply("Haste")}}},
	{Name: "Lullaby", Cost: 4, Steps: []to.Step{
		{Effect: to.Apply("Sleep"), MissPercent: 25},
		{Effect: to.Apply("Wary"), IsRider: true},
	}},
	{Name: "Drain", Steps: []to.Step{
		{Effect: damage(2, 4, 1)},
		{Effect: to.Heal(to.Dice{Plus: 3}), To: to.ToUser, IsRider: true},
	}},
	{Name: "Grave Storm", Cost: 4, Windup: 1, Aim: to.AtNobody,
		Steps: []to.Step{{Effect: damage(3, 6, 0), To: to.ToEnemies}}},
}

var charms = []to.Charm{
	{Name: "Haste", Turns: 3, SpeedPercent: 60},
	{Name: "Sleep", Turns: 2, Sleeps: true, BreaksOnDamage: true},
	{Name: "Wary", Turns: 4, ImmuneToCharms: []string{"Sleep"}},
	{Name: "Rage", Turns: 2, MaxStacks: 2, DamageDealt: []to.Modifier{{Percent: 25}}},
	{Name: "Ward", Turns: 2, Shield: 4},
	{Name: "Aegis", Turns: 4, Shield: 12, Threshold: 8}, // Only a hard Slash is heavy enough.
	{Name: "Poison", Turns: 3, MaxStacks: 3, Reactions: []string{"Poison"}},
}

var reactions = []to.Reaction{
	{Name: "Poison", Trigger: to.OnTurnEnded, Steps: []to.Step{{Effect: damage(0, 0, 2), DamageKind: "venom"}}},
	{Name: "Riposte", Trigger: to.OnHurt, Instigator: to.Enemy, Target: to.TheInstigator,
		Steps: []to.Step{{Effect: damage(1, 4, 0)}}},
	{Name: "Fury", Trigger: to.OnHurt, Subject: to.OtherAlly, Steps: []to.Step{{Effect: to.Apply("Rage"), To: to.ToUser}}},
	{Name: "Shrapnel", Trigger: to.OnHurt, Instigator: to.Enemy, Target: to.TheInstigator,
		Steps: []to.Step{{Effect: damage(0, 0, 2), DamageKind: "stone"}}},
	{Name: "Sidestep", Trigger: to.OnTargeted, Instigator: to.Enemy, Target: to.TheInstigator,
		Steps: []to.Step{{Effect: to.Interrupt(), MissPercent: 75}}},
	{Name: "Watchful Ward", Trigger: to.OnHurt, Subject: to.OtherAlly, Steps: []to.Step{{Effect: to.Apply("Ward")}}},
	{Name: "Collapse", Trigger: to.OnDefeated, Steps: []to.Step{{Effect: damage(1, 6, 0), To: to.ToEnemies}}},
}
