// Carries packets of swell from distant storms across a depth map.

pub module

import ./src/waves
