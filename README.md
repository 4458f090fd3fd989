# sunprint
A library for C that makes negatives for cyanotypes, from a scan of a printed test strip.
