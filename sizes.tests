expect Sizes {} == Sizes { min: 4096, average: 16_384, max: 65_536 }
expect Sizes.around(1023) == Sizes { min: 255, average: 1023, max: 4092 }
