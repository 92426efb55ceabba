// What the player is doing now.
import ./rules/tour

pub live level = tour.level_at(1)
