// The sharing rules, in the keeper's words.

pub view About() {
  <footer>
    <h2>"How the branches are shared"</h2>
    <dl>
      <div>
        <dt>"The worst-served go first"</dt>
        <dd>
          "Bundles are dealt one at a time, each to the group with the smallest share of what it "
          "needs. A dotted leaf is a bundle that a group still wants."
        </dd>
      </div>
      <div>
        <dt>"Scarce plants are saved"</dt>
        <dd>
          "A group with a choice takes another plant, if there’s one to spare, so that a group with "
          "no choice can eat."
        </dd>
      </div>
      <div>
        <dt>"A lean week counts"</dt>
        <dd>
          "Every two bundles missed in the past week add one to a group’s need, but nobody is dealt "
          "more than they want today."
        </dd>
      </div>
      <div>
        <dt>"What spoils soonest is fed first"</dt>
        <dd>
          "Leftovers go in the cold store, and are shared with the next delivery until their last "
          "day. Groups swap plants so that the bundles that can wait are the ones left over."
        </dd>
      </div>
      <div>
        <dt>"Pins stay put"</dt>
        <dd>
          "A pinned bundle counts toward its group’s share, and a reshare works around it. To keep "
          "a pile from shrinking, pin all of it."
        </dd>
      </div>
    </dl>
    <p>
      "The animals, diets, past week and keeping times that this page starts with are made up, and "
      "aren’t feeding advice. What you enter stays in this browser."
    </p>
  </footer>
}
