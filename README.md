# Election seat projection views

A results server with a line-based protocol over TCP. Loaders commit precinct reports, and a higher version replaces the one before.
