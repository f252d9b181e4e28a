// The root page, which holds what's true of the volume as a whole.
import ./layout { Layout }
import ./page { Page }

pub data Root { leaf_count: Size = 0 }

pub fn Root.encode(self, layout: Layout) -> Page {
  var page = Page.blank(layout.root_page(), layout.block_size)
  page.put(8, @leaf_count)
  page
}

pub fn Root.load(layout: Layout) -> Root {
  page = Page.load(layout.root_page(), layout.block_size)
  Root { leaf_count: page.get(8) }
}
