// Where things stand on HEC-2's X1 (header) and GR (ground) cards.
import ./card { Field }

pub table Header | field: Field {
  id             | 1
  count          | 2  // 0 means that the section copies the one before it
  left_bank      | 3
  right_bank     | 4
  left_length    | 5
  right_length   | 6
  channel_length | 7
  factor         | 8  // 0 means 1
  offset         | 9
}

// The distances back to the section before, along each overbank and along the channel.
pub const reach_lengths: List<Header> = [:left_length, :right_length, :channel_length]

// The fields of each pair on a GR card: an elevation, and then its station.
pub const pair_fields: List<(Field, Field)> = [(1, 2), (3, 4), (5, 6), (7, 8), (9, 10)]

// The columns of any field that holds a station.
pub const station_width = 8
