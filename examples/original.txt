# Front left corner, as first inspected.
estimate CLM-20417
supplement 0

overlap hood + left fender | 0.4

1 | front bumper | replace | 1.5 | 512.40
2 | left fender  | repair  | 2.0 | 124.00
3 | left fender  | paint   | 2.2 | 136.40
4 | headlamp     | align   | 0.5 |  31.00
