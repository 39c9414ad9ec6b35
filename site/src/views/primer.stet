// A key to the trace, for someone who's never read one.
table Lesson | title: Str               | shape: Literal                         | text: Str {
  slope      | "A slope is fiber"       | "M4 16L116 32"                         | "The glass scatters a little of the pulse back, and less from farther on."
  step       | "A step is a splice"     | "M4 14L54 19L60 31L116 36"             | "Its loss is the gap between lines fitted on either side."
  spike      | "A spike is a connector" | "M4 24L50 28V5H56Q60 36 70 37L116 41"  | "It dazzles the receiver, so no line is fitted through the shaded stretch."
  ghost      | "A ghost takes no light" | "M4 24L54 29V15H59Q61 30 66 30L116 35" | "It's a strong reflection's echo, and the trace goes on at the same level."
  end        | "A break is a cliff"     | "M4 14L60 19V6H65L72 43l4 -6l3 7l4 -8l3 7l5 -5l3 6l4 -8l4 8l4 -5l3 5l4 -7l3 6" | "Coils use up fiber and cover no ground, so it's nearer than it looks."
}

pub view Primer() {
  <section class="primer" aria-label="How to read a trace">
    for lesson in Lesson.all {
      <div>
        <svg viewBox="0 0 120 48" aria-hidden="true">
          if lesson is :spike { <rect x="50" width="22" height="48"/> }
          <path d={lesson.shape}/>
        </svg>
        <h3>{lesson.title}</h3>
        <p class="muted">{lesson.text}</p>
      </div>
    }
  </section>
}
