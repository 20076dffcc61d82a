import ./art/figure { Portrait }
import ./rules/kennel { Kennel }

view Page() {
  <main class="flow">
    <h1>"Legs That Kept Growing"</h1>
    <div class="columns">
      for id, dog in Kennel().dogs key id {
        <figure>
          <Portrait body={dog.body()} looks={dog.looks}/><figcaption>{dog.name}</figcaption>
        </figure>
      }
    </div>
  </main>
}
