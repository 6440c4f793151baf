# The hood is added, the body rate has gone up, and the bumper costs more.
estimate CLM-20417
supplement 1

rate body  | 65.00
rate paint | 58.50

overlap hood + left fender | 0.4

1 | hood               | replace |  1.2 | 692.75
2 | hood               | paint   |  2.8 | 253.40
3 | left fender        | paint   |  2.2 | 128.70
4 | left fender        | repair  |  3.5 | 227.50
5 | left fender + hood | deduct  | -0.4 | -23.40
6 | front bumper       | replace |  1.5 | 556.90
