# keyfilter

Keyboard access filters for people with limited dexterity: sticky modifiers, slow keys, bounce
rejection and controlled repeat, with timings recommended from a practice session.
