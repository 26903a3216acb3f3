// Adds a comment to a fault, or a file that's chosen, dropped or pasted.
import icons { Icon }
import uploads
import ../../src/attachments
import ../../src/history

action attach(number: Int, file: File) {
  overlap if running

  _ = await uploads.send(file, () => await Server.attachments.add(number, file), group: "{number}")
}

pub view CommentForm(number: Int) {
  <uploads.DropZone on.files={for file in value { attach(number, file) }}>
    <form
      class="comment"
      on.submit={
        await Server.history.comment(number, form)
        form.reset()
      }
    >
      <div>
        <textarea
          name="text"
          aria-label="Your comment"
          placeholder="Add a comment, or paste a screenshot"
          required
        ></textarea>
      </div>
      <div class="row">
        <uploads.FileButton class="ghost" on.files={for file in value { attach(number, file) }}>
          <Icon name={icons.paperclip}/>"Attach a file"
        </uploads.FileButton>
        <button class="end">"Comment"</button>
      </div>
    </form>
    <uploads.UploadList group="{number}"/>
  </uploads.DropZone>
}
