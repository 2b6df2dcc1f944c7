# volunteer-merge
A command that merges duplicate volunteers on a server that has no merge feature.
