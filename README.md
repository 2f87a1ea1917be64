# Museum donor parts register

An HTTP service on Postgres that tracks curator-approved part swaps between a museum's vintage machines, and clears a machine for loan only when its original parts are in it.
