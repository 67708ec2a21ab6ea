import ./samples { at, jump, through }

fn imported(fit: Fit, handles: List<Handle>) -> Imported {
  Imported { shape: through(handles), fit }
}

expect read("clamp(1rem, 0.5rem + 2vw, 3rem)") == imported(:exact, [at(400, 16), at(2000, 48)])

expect read(" Font-Size: clamp(16px,calc(3rem - 2vi),40px); ")
  == imported(:exact, [at(400, 40), at(1600, 16)])

expect read("max(5vw, 1rem)") == imported(:exact, [at(320, 16), at(3840, 192)])
expect read(".875rem") == imported(:exact, [at(320, 14)])
expect read("clamp(2rem, 1vw, 1rem)") == imported(:exact, [at(320, 32)])
expect read("clamp(1rem, 3vw, 2rem)") == imported(:rounded, [at(533, 16), at(1067, 32)])
expect read("clamp(10px, 10000vw - 50000px, 20px)") == imported(:rounded, [jump(500, 10, 20)])
expect read("min(2rem, 4vw)") == imported(:cut_off, [at(100, 4), at(800, 32)])

expect read(
  each(
    "",
    "16",
    "2em",
    "1rem+2vw",
    "1rem +",
    "1rem * 2px",
    "clamp(1rem, 2vw)",
    "max(1vw, 2vw)",
    "nanpx",
    "1e999px",
  )
) is none

test "any numbers in a clamp() are read or refused, without a panic" (numbers: [F64; 4]) {
  _ = read("clamp({numbers[0]}px, {numbers[1]}rem + {numbers[2]}vw, {numbers[3]}px)")
}
