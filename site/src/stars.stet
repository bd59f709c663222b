pub view StarRow(count: Int) {
  <span class="stars" role="img" aria-label={count.with_noun("star", "stars")}>
    for i in 0..3 { <span class.earned={i < count}>"★"</span> }
  </span>
}
