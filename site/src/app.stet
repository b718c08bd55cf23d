import ./rules/catalog
import ./views/photo { Photo }

var clarity = 0

view Page() {
  live targets = catalog.targets(1)

  <main>
    <label>"Clarity" <input type="range" min="0" max="160" value={edit @clarity}/></label>
    for target in @targets key target.seed {
      <Photo
        target={target}
        clarity={F64(@clarity)}
        width={600}
        role="img"
        aria-label={target.name}
      />
    }
  </main>
}
