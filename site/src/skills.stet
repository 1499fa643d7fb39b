// The four misreadings: what each one is, how far the trainee has got, and a way to practise it.
import icons { Icon }
import ./drill
import ./progress { Progress }
import ./verdict { Misreading }

table lesson(skill: Misreading) -> Str {
  :flat     => "A flat line is a train standing still. However long the line, the train has gone nowhere."
  :opposite => "Lines that slope opposite ways are on different tracks. They cross freely, and nobody waits."
  :spacing  => "Lines needn't meet to conflict. Count the minutes between them at every station."
  :parallel => "A double line is on the fast track, and a single one on the slow. Trains conflict only where they share a track."
}

pub view Skills(standing: Progress) {
  <section class="skills" aria-labelledby="skills">
    <h2 id="skills">"Four ways to misread a chart"</h2>
    <p class="muted">
      "Each right answer crowds that skill's charts, and each misreading thins them."
    </p>
    <div class="cards">
      for skill in Misreading.all {
        <article data-skill={skill.name}>
          <Sketch skill={skill}/>
          <h3>{skill.title}</h3>
          <p>{lesson(skill)}</p>
          <footer>
            <span class="level">{level_text(standing, skill)}</span>
            <button
              type="button"
              class="small"
              aria-label="Practise {skill.title}"
              on.click={drill.practise(skill)}
            >
              "Practise"
            </button>
          </footer>
        </article>
      }
    </div>
  </section>
}

pub fn level_text(standing: Progress, skill: Misreading) -> Text {
  if standing.has_mastered(skill) { return "Mastered" }
  crowding = standing.crowding(skill)
  "{crowding.title}, {crowding.trains} trains"
}

// A row of lamps for each skill, with one lit for each level of crowding that it has got past.
pub view Lamps(standing: Progress) {
  <ul class="lamps" aria-label="Progress">
    for skill in Misreading.all {
      <li data-skill={skill.name} class.mastered={standing.has_mastered(skill)}>
        {skill.title}
        <span role="img" aria-label={level_text(standing, skill)}>
          for rung in 0..progress.top_rung { <i class.lit={rung < standing.rung(skill)}></i> }
        </span>
      </li>
    }
  </ul>
}

pub view Passed(right: Size, answered: Size) {
  <p class="passed" role="status">
    <Icon name={icons.award}/>
    <span>
      <strong>"The board is yours."</strong>
      " You've read the crush hour for all four skills, with {right} of {answered} charts right. Carry on for as long as you like."
    </span>
  </p>
}

view Sketch(skill: Misreading) {
  <svg viewBox="0 0 110 90" aria-hidden="true">
    <path class="rule" d="M0 15 H110 M0 45 H110 M0 75 H110"/>
    match skill {
      :flat => {
        <path class="late" d="M8 15 L26 45 H84 L102 75"/>
        <circle cx="30" cy="45" r="4"/>
        <circle cx="80" cy="45" r="4"/>
        <text x="57" y="35">"same place"</text>
      }
      :opposite => {
        <path class="stopping" d="M22 75 L88 15"/>
        <path class="late" d="M22 15 L88 75"/>
        <text x="22" y="10">"Down"</text>
        <text x="22" y="87">"Up"</text>
      }
      :spacing => {
        <path class="band" d="M8 15 L62 75 H92 L38 15 Z"/>
        <path class="late" d="M8 15 L62 75"/>
        <path class="fast" d="M62 15 L78 75"/>
        <circle cx="78" cy="75" r="4"/>
        <text x="78" y="89">"too close"</text>
      }
      :parallel => {
        <path class="late" d="M8 15 L34 45 H72 L98 75"/>
        <path class="fast double" d="M44 15 L62 75"/>
        <path class="core" d="M44 15 L62 75"/>
        <text x="16" y="10">"slow"</text>
        <text x="46" y="10">"fast"</text>
      }
    }
  </svg>
}
