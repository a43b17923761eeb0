# Find It Again Tomorrow

An observing game, served over HTTP. Players link faint dots across cloudy nights to discover
asteroids before their predicted positions grow too vague.
