import ./samples { at, jump, through }

expect write("p", through([at(400, 16.01), at(800, 16.01)])) == `p { font-size: 1.000625rem; }`

test "each stretch of a curve has a media query" {
  expect write("h1", through([at(400, 20), jump(800, 30.5, 40), at(1280, 32)])).lines() == [
    `h1 { font-size: 1.25rem; }`,
    `@media (min-width: 25rem) {`,
    `  h1 { font-size: calc(1.25rem + (100vw - 25rem) * 10.5 / 400); }`,
    `}`,
    `@media (min-width: 50rem) {`,
    `  h1 { font-size: calc(2.5rem - (100vw - 50rem) * 8 / 480); }`,
    `}`,
    `@media (min-width: 80rem) {`,
    `  h1 { font-size: 2rem; }`,
    `}`,
  ]
}
