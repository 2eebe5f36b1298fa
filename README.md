# parted

Finds the first step and field at which two supposedly identical runs diverged.
