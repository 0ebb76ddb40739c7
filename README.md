# Shadows Across the Playground

Animates a day of shadows from buildings and trees, and finds where a bench or a sandbox stays
shaded through the hours that matter.
