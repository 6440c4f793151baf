# The same repair, from a shop that gives its labor rates.
estimate CLM-20417
supplement 0

rate body  | 62.00
rate paint | 58.50

overlap hood + left fender | 0.4

1 | front bumper | replace | 1.5 | 512.40
2 | left fender  | repair  | 2.0 | 124.00
3 | left fender  | paint   | 2.2 | 128.70
4 | headlamp     | align   | 0.5 |  31.00
