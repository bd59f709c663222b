.stage {
  grid-area: stage;
  position: relative;
  overflow: clip;
  background: var(--ground);
  user-select: none;
}

/* The view box is fitted to the car, and the scenery spills out of it to fill the stage. */
#train { position: absolute; inset: 0; margin: auto; width: 100%; height: 100%; overflow: visible; outline: none; touch-action: none }

.meadow { --ground: #a9c873; --patch: #b9d483; --leaf: #5c9450; --leaf-light: #7cb05e; --speck: #fffbe6 }
.orchard { --ground: #d3bd6c; --patch: #dfcc81; --leaf: #c5672f; --leaf-light: #e18f3c; --speck: #b83a2c }
.forest { --ground: #6c9468; --patch: #7aa172; --leaf: #2b5c47; --leaf-light: #3f7a59; --speck: #c9cdb8 }
.snow { --ground: #e2ebf1; --patch: #f6fafc; --leaf: #4b7570; --leaf-light: #eef6f8; --speck: #a9b8c4 }
