// Why a maze refuses a call.
import ./walls { max_travel_ticks }

pub type MazeError =
  | travel_ticks_out_of_range
  | robot_not_on_floor
  | exit_not_on_floor
  | no_route
  | wrong_size

MazeError is Shown {
  fn text(self) -> Text {
    match self {
      :travel_ticks_out_of_range => "a wall has to take from 1 to {max_travel_ticks} ticks to move"
      :robot_not_on_floor => "the robot has to start on floor"
      :exit_not_on_floor => "the exit has to be floor in every layout"
      :no_route => "the robot has to start with a route to the exit"
      :wrong_size => "a target has to be the same size as the table"
    }
  }
}

// Why a carry is refused. If several apply, it's the first of them.
pub type CarryError = off_table | not_floor | no_route | could_catch_a_wall

CarryError is Shown {
  fn text(self) -> Text {
    match self {
      :off_table => "the robot can't be set down off the table"
      :not_floor => "the robot can't be set down on a wall, even one that's moving"
      :no_route => "the robot would have no route to the exit from there"
      :could_catch_a_wall => "the robot could see or touch a moving wall from there before it stops"
    }
  }
}
