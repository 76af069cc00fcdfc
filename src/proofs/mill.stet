// Why the lots have every log once.
part of mill
