// What --trim cuts, and what it leaves.
import server/scenarios
import /src/main { found, run_on }

test "--trim - prints the trimmed sheet in place of the report" with scenarios {
  sheet = `
    /* base */
    h5,
    p,
    h6 {
      color: red;
      top: 0; /* why */
      margin-top: 1px
    }

    .gone { left: 0 }

    @media print {
      /* none */
      .old { left: 0 }
    }

    b { color: red }
    .u,b:hover,.v{left:0}
    p.a, b.x { color: blue; margin: 0 }
    `
  expected = `
    /* base */
    p {
      top: 0; /* why */
    }
    b:hover{left:0}
    p.a, b.x { color: blue; margin: 0 }
    `
  expect run_on(sheet + "\n", "--trim -") == found(expected + "\n")
}

test "fallbacks, what may win under other media and line ends all stay" with scenarios {
  sheet = `
    p { height: 100vh; height: 100dvh; color: red; left: 0 }
    @media screen { p { left: 1px } }
    @media (min-width: 600px) { p { color: blue; top: 0 } }
    @media (min-width: 600px) { p.a { top: 1px } b { top: 0 } }
    b.x { top: 2px }
    `
  expected = `
    p { height: 100vh; height: 100dvh; color: red; left: 0 }
    @media screen { p { left: 1px } }
    @media (min-width: 600px) { p { color: blue; } }
    @media (min-width: 600px) { p.a { top: 1px } }
    b.x { top: 2px }
    `
  saved = (sheet + "\n").replace("\n", "\r\n")
  expect run_on(saved, "--trim -") == found((expected + "\n").replace("\n", "\r\n"))
}

test "a declaration that loses to a style attribute stays, though it's reported" with scenarios {
  sheet = `
    .menu { display: flex; color: red }
    ul.menu { color: blue }
    .gone { top: 0 }
    `
  expected = `
    .menu { display: flex; }
    ul.menu { color: blue }
    `
  page = "<!doctype html>\n<ul class=menu style=\"display:none\"><li>x</ul>\n"
  expect run_on(sheet + "\n", "--trim -", page) == found(expected + "\n")
  expect run_on(sheet + "\n", page: page).stdout
    .contains(".menu \{ display: flex }\n      loses to the element's style attribute\n")
}

test "a declaration stays if one of its parts loses to a style attribute on one element"
    with scenarios {
  winner = "p \{ margin: 8px; color: blue }\n"
  sheet = "p \{ margin: 4px; color: red }\n{winner}"
  page = "<!doctype html>\n<p>x\n<p style=\"margin-top: 0\">y\n"
  expect run_on(sheet, "--trim -", page) == found("p \{ margin: 4px; }\n{winner}")
}

test "what's before an @import, beside a nested rule or kept for scripts stays" with scenarios {
  sheet = `
    .old { top: 0 }
    @import "x.css";
    #gone, p { color: red; & b { top: 0 } }
    .gone, .md\:open, b { left: 0 }
    .gone { top: 0 }
    p.a, b.x { color: blue; left: 1px }
    `
  expected = `
    .old { top: 0 }
    @import "x.css";
    #gone, p { color: red; & b { top: 0 } }
    .md\:open, b { left: 0 }
    p.a, b.x { color: blue; left: 1px }
    `
  expect run_on(sheet + "\n", "--keep .md:open --trim -") == found(expected + "\n")
}

test "a first selector stays if its rule would then begin with --, escaped or not" with scenarios {
  sheet = `
    i, --a:hover, p { top: 0 }
    i, u, --a.b:not(c), p { left: 0 }
    i, u, \-\-a:not(c), p { right: 0 }
    --a:hover, i, p { bottom: 0 }
    i, p:not(a), u, p, q { color: red }
    `
  expected = `
    p { top: 0 }
    i, --a.b:not(c), p { left: 0 }
    i, \-\-a:not(c), p { right: 0 }
    --a:hover, p { bottom: 0 }
    p:not(a), p { color: red }
    `
  expect run_on(sheet + "\n", "--trim -") == found(expected + "\n")
}
