# Ground station handover relay

A TCP server that keeps one operator linked to a satellite through a succession of volunteer stations.
