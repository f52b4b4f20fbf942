# salvage
Runs a batch exporter and collects each finished set of files as it appears, so a crash costs only
the work that was unfinished.
