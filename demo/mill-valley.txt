# Mill Valley: a panorama on two stacks, with two more that throw titles and sails on top of it.

slide 360x240
travel 1.2
warmup 0.3
afterglow 0.25

stack west   2
stack titles 1 at 180,0
stack east   3 at 360,0
stack sails  3 at 360,0

0:00    titles  dissolve 1.5  title.png
0:02    west    dissolve 3    dawn-west.png
0:03    east    dissolve 3    dawn-east.png
0:06    titles  dissolve 1.5  black
0:08    west    dissolve 3    day-west.png
0:08    east    dissolve 3    day-east.png

# The mill is built. Its sails turn far faster than a tray could, so each position has a projector.
0:12    titles  cut           1887.png
0:13.5  east    dissolve 1.5  day-mill.png
0:15    sails   dissolve 1    sails-1.png
0:16    titles  dissolve 1    black
0:16.5  sails   animate 0.4 x1  sails-2.png sails-3.png sails-1.png
0:17.7  sails   animate 0.2 x9  sails-2.png sails-3.png sails-1.png

0:24    west    dissolve 4    night-west.png
0:24    east    dissolve 4    night-mill.png
0:24    sails   dissolve 4    sails-1.png@20%
0:29    east    dissolve 0.5  night-mill.png+windows.png

# The windows are the last to go out.
0:33    west    dissolve 3    black
0:33    east    dissolve 3    windows.png
0:33    sails   dissolve 3    black
0:37    east    cut           black
0:38    end
