# rebound

Cycles thousands of household air conditioners through a heat wave, and plans a staggered release
that avoids a second peak. examples/austin.json is a scenario to start from.
