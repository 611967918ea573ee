// Steers a crowd of walkers to their goals, and makes them take turns at narrow passages.

import ./src/routes
