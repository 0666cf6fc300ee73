# dispense

A command that mixes a batch of paint with a networked pigment dispenser and scale.
