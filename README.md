# The Route Draws a Picture

`picture-maze` makes a maze whose solution, once it's shaded, draws a hidden picture.
