# Crew Stroke Synchronizer

A UDP server that aligns the clocks of a crew's oar sensors, and compares the rowers' catches.
