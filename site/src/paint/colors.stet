import ../rules/heads { Head }

// Each head has one color, on the canvas and in the rest of the page.
pub table of(head: Head) -> Literal {
  :dash    => "#f97b16"
  :hunch   => "#1f8fff"
  :snuffle => "#a349ec"
}
