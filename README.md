# odds

Finds the lowest and highest probability that an event can have, given partial probabilities for
related events and no assumption that they're independent.
