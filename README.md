# Signs Backed by Signers

An HTTP service that publishes a sign language dictionary from consented observations.
