.tools { display: flex; justify-content: space-between }
.tools button { gap: 5px; padding-inline: 8px }
