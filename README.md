# crank

Finds the crank turns and hole counts that divide a circle on a dividing head.
