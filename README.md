# drain
Shuts down a chain of programs, stage by stage, before the battery dies.
