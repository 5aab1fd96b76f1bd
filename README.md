# Seam Library Sequencer

An HTTP service that keeps a library of weld seams in Postgres, and turns a saved selection of them
into a welding sequence.
