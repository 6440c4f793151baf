# Teardown showed damage to the hood.
estimate CLM-20417
supplement 1

overlap hood + left fender | 0.4

1 | hood               | replace |  1.2 | 689.15
2 | hood               | paint   |  2.8 | 173.60
3 | left fender        | paint   |  2.2 | 136.40
4 | left fender        | repair  |  3.5 | 217.00
5 | left fender + hood | deduct  | -0.4 | -24.80
6 | front bumper       | replace |  1.5 | 512.40
