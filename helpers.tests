import ./geometry { Pair, Region }

pub fn pair(left_top: Int, left_bottom: Int, right_top: Int, right_bottom: Int) -> Pair {
  Pair {
    left: Region { top: left_top, bottom: left_bottom },
    right: Region { top: right_top, bottom: right_bottom },
  }
}
