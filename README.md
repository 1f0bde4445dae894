# relayout

A library for Go that recovers Ukrainian text typed under the wrong keyboard layout.
