# Browser Trace Salvager

`salvage` rebuilds nested tasks from a binary performance trace that has lost packets, and cuts out one
slow frame with the work that led to it.
