# The heroes have to break a door in ten rounds. Only oil and spark help each other.
damage fire
effect oiled { weak fire }

ability hack { basic; target first enemy; damage target 2d10 }
ability oil { target first enemy; uses 1; apply oiled to target for 10; damage target 2d10 }
ability spark { target first enemy; damage target 2d10 fire }
ability ram { target first enemy; uses 1; damage target 2d10 + 18 }
ability crowbar { target first enemy; uses 1; damage target 2d10 + 18 }

hero alchemist { hp 1; abilities oil, spark, hack }
hero porter { hp 1; abilities ram, crowbar, hack }
monster door { hp 140 }

encounter burn { alchemist vs door; rounds 10 }
encounter batter { porter vs door; rounds 10 }
encounter backwards { door vs alchemist; rounds 10 }
