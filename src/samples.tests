// The word lists and poems that tests share.

// Whichever letter is caught is a word, and none rhymes with another. The scripts use this too.
pub const letter_list: Str = embed "../test/letters.txt"

pub const short_list = """
  oon: moon june soon spoon
  ight: night kite light
  ain: rain train lane
  inge: orange
  """

pub const rhyming_list = """
  oon: moon june soon spoon
  ight: night kite light
  ain: rain train lane
  ee: sea tree key
  ar: star far
  ell: bell shell
  old: gold cold
  inge: orange
  """

pub table LineEnd | text: Str {
  lf              | "\n"
  cr_lf           | "\r\n"
  cr              | "\r"
}

// Rows from `rhyming_list` that keep each form.
pub const ballad = "moon night spoon kite rain star train far sea bell tree shell"
pub const terza = "moon night june kite rain light train sea lane tree key"

// As seed 3 saves it.
pub const poem_of_a = "The 18:05 to A\n\nAll stations to a\n\n(1 point)\n\n"

// As seed 5 saves it.
pub const kept_limerick = """
  The 20:09 to Spoon

  The guard is whistling moon
  The rails are humming june
  In the quiet car, only night
  The night mail carries kite
  This service terminates at spoon

  (limerick, kept, 205 points)


  """
