# monotone
A Stet package that finds the places in a graded table where a better input gets a worse outcome, and computes the cheapest repair.
