import ./rules/shows { Stars }

pub view Rating(stars: Stars) {
  <span class="rating" role="img" aria-label="{stars} of 3 stars">
    for star in 1..=3 { <span class.earned={star <= stars}>"★"</span> }
  </span>
}
