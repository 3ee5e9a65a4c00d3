import ./drawing/ornaments { Ornaments }
import ./drawing/paper
import ./drawing/places { Places }
import ./drawing/scenery { Scenery }
import ./rules/country { generate }

var country = Frozen.of(generate(1))

view Page() {
  <svg viewBox="0 0 {paper.width} {paper.height}" role="img" aria-label="A map of {@country.name}">
    <Scenery country={@country}/>
    <Ornaments/>
    <Places country={@country} waiting={[0, 1, 2, 3, 4, 5, 6]}/>
  </svg>
}
