import ./reorder { Movement }

// What became of a feed. The crowded seller is only known if the wanted distance wasn't achieved.
pub data Outcome {
  achieved: Int,
  movement: Movement = Movement {},
  crowded_position: Size = 0,
  crowded_count: Size = 0,
}
