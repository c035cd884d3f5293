// What a release is to deliver.
import ./layout
import ./line { Image }
import ./second_files { Extension }

pub data Plan { order: Text, images: List<Image>, also: Extension?, needs_checksums: Bool }

pub fn Plan.delivery(self) -> Text { layout.delivery_in(layout.order_folder(@order)) }
