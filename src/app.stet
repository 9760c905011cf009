// The state of the form, and what the clerk can do to it. This module knows nothing about the
// screen.

pub data App {}
