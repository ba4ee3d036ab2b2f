// The count, and how it moves as time passes.
import ./units { Mark }

pub data Countdown { count: Mark }
