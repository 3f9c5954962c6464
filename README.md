# One Household, One Chance

An HTTP service that draws buyers for a festival sale's scarce goods. Duplicate entries are merged
into households, so extra accounts bring no extra chances.
