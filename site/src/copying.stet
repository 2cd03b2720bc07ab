// Starting again from a paper that has finished or been withdrawn.
import router
import ../../src/papers

pub view CopyButton(paper_id: Text) {
  <button
    class="screen-only"
    on.click={
      id = await Server.papers.duplicate(paper_id)
      router.push("/papers/{id}")
    }
  >
    "Copy to a new draft"
  </button>
}
